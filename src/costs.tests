test cost_in {
  "[0]"                           => 0
  "[1000000]"                     => 1_000_000
  "[000000000000000000000000007]" => 7
  "[1000001]"                     => none
  "[18446744073709551617]"        => none
  "[]"                            => none
  "[-0]"                          => none
  "[+1]"                          => none
  "[1_0]"                         => none
  "[1.5]"                         => none
  "[३]"                           => none
  "[3"                            => none
  "[3]]"                          => none
  "3"                             => none
}
