test is_id {
  "7"                     => true
  "A-1--b"                => true
  "12345678901234567890"  => true
  "ӨвлийнХүрэм123456789"  => true
  "123456789012345678901" => false
  ""                      => false
  "-"                     => false
  "-A1"                   => false
  "A1-"                   => false
  "A 1"                   => false
  "A_1"                   => false
  "=A1"                   => false
}

test warmth {
  "-10"  => :light
  "−25"  => :winter
  "-40"  => :deep
  "40"   => none
  "-30"  => none
  "-−40" => none
  ""     => none
}

test district {
  "Sükhbaatar"        => :sukhbaatar
  "SÜKHBAATAR"        => :sukhbaatar
  "bayanzurkh"        => :bayanzurkh
  "BayanzU\u{308}rkh" => :bayanzurkh
  "khan-uul"          => :khan_uul
  "khan_uul"          => none
  "Nalaikh"           => none
  ""                  => none
}

expect ["86", "158", "s", "Xl"].map(size) == [:cm86, :cm158, :s, :xl]
expect ["120", "cm86", "164", ""].all(cell => size(cell) is none)
expect ["COAT", "trousers", "Deel", "hat"].map(garment) == [:coat, :trousers, :deel, none]
expect ["Request", "DONATION", ""].map(row_type) == [:request, :donation, none]
expect ["Yes", "NO", "", "y"].map(yes_or_no) == [true, false, false, none]
