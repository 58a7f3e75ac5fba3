fn after_cutter(typed: Str) -> Meaning { meaning_at(typed.trim(), :cutter, typed.starts_with(" ")) }

test after_cutter {
  ""          => :no_letters
  " 1998"     => :no_letters
  "c.2"       => :number_word
  " No. 1998" => :number_word
  " no 1998"  => :lacks_point
  " No 3"     => :lacks_point
  " .No 1998" => :lacks_point
  " No 1998"  => :trailing_letters
  "x"         => :trailing_letters
  "x 1998"    => :trailing_letters
  " Ha"       => :trailing_letters
  "ha1998"    => :trailing_letters
  " x"        => :cutter
  "x1998"     => :cutter
  "x 88"      => :cutter
  " LB8"      => :cutter
  " .Ha"      => :cutter
}
