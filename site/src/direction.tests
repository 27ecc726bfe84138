test runs_from_the_right {
  ""          => false
  "2027!"     => false
  "٢٠٢٧؟"     => false
  "Hi שלום!"  => false
  "生日 שלום" => false
  "שלום Sam"  => true
  "7 مبروك"   => true
  "ℹ️ שלום"   => true
  "ﷲ"         => true
  "𞤀𞤣𞤤𞤢𞤥"     => true
}
