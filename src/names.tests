test are_same {
  "ann", " ANN "                        => true
  "Grandpa Bo", "grandpa  bo"           => true
  "Grandpa Bo", "Grandpa\u{a0}Bo\u{a0}" => true
  "Zoë", "ZOË"                          => true
  "Zoë", "Zoe\u{308}"                   => true
  "Strauß", "STRAUSS"                   => true
  "Zoë", "Zoe"                          => false
  "Ann", "Ann."                         => false
  "Jo Ann", "Joann"                     => false
}

test old_pair_may_keep {
  "chasing  a ball", "Chasing  a ball" => true
  "chasing  a ball", "chasing a ball"  => false
}
