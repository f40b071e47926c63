test difference_text {
  0.2                 => "0.2"
  0.30000000000000004 => "0.3"
  -1234.56789         => "-1234.57"
  0.99999999          => "1"
  0.0                 => "0"
  1.2345678e-30       => "1.23457e-30"
}

test margin_text {
  5.0           => "5"
  0.1           => "0.1"
  3.9813801     => "3.98139"
  0.99999901    => "1"
  1.2345601e-30 => "1.23457e-30"
  1.7976931e308 => "1.7976931e+308"
}

test power_text {
  0.799999 => "79.99%"
  0.8      => "80.00%"
  0.57     => "57.00%"
  1.0      => "100.00%"
}
