test percent_text {
  0       => "0.00%"
  -0.01   => "-0.01%"
  -1234.5 => "-1,234.50%"
}

test cny_text {
  0          => "0.00"
  0.000001   => "0.01"
  999.990001 => "1,000.00"
}
