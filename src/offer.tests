import ./samples { plain }

expect judge(plain, 1000, 0.05).is_accepted
expect not judge(plain, 1000, 0.0499).is_accepted
expect not judge(plain, 1001, 0.05).is_accepted
expect judge(plain, 1001, 0.05).lowest.price == 0.0686
expect judge(plain, 1000, 0.05001) fails Unprintable {}
