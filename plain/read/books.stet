// Returns how many chapters a book of the Bible has, or 0 if the word isn't a book's English name
// in lower case. Where books share a name, such as 1 and 2 Kings, it's the longest one's.
pub table chapter_count(name: [u8]) -> Int {
  "genesis" or "gen"               => 50
  "exodus" or "exod" or "ex"       => 40
  "leviticus" or "lev"             => 27
  "numbers" or "num"               => 36
  "deuteronomy" or "deut"          => 34
  "joshua" or "josh"               => 24
  "judges" or "judg"               => 21
  "ruth"                           => 4
  "samuel" or "sam"                => 31
  "kings" or "kgs"                 => 25
  "chronicles" or "chron" or "chr" => 36
  "ezra"                           => 10
  "nehemiah" or "neh"              => 13
  "esther"                         => 10
  "job"                            => 42
  "psalms" or "psalm" or "ps"      => 150
  "proverbs" or "prov"             => 31
  "ecclesiastes" or "eccl"         => 12
  "solomon" or "songs"             => 8
  "isaiah" or "isa"                => 66
  "jeremiah" or "jer"              => 52
  "lamentations" or "lam"          => 5
  "ezekiel" or "ezek"              => 48
  "daniel" or "dan"                => 12
  "hosea" or "hos"                 => 14
  "joel"                           => 3
  "amos"                           => 9
  "obadiah"                        => 1
  "jonah"                          => 4
  "micah"                          => 7
  "nahum"                          => 3
  "habakkuk" or "hab"              => 3
  "zephaniah" or "zeph"            => 3
  "haggai"                         => 2
  "zechariah" or "zech"            => 14
  "malachi" or "mal"               => 4
  "matthew" or "matt" or "mt"      => 28
  "mark" or "mk"                   => 16
  "luke" or "lk"                   => 24
  "john" or "jn"                   => 21
  "acts"                           => 28
  "romans" or "rom"                => 16
  "corinthians" or "cor"           => 16
  "galatians" or "gal"             => 6
  "ephesians" or "eph"             => 6
  "philippians" or "phil"          => 4
  "colossians" or "col"            => 4
  "thessalonians" or "thess"       => 5
  "timothy" or "tim"               => 6
  "titus"                          => 3
  "philemon"                       => 1
  "hebrews" or "heb"               => 13
  "james" or "jas"                 => 5
  "peter" or "pet"                 => 5
  "jude"                           => 1
  "revelation" or "rev"            => 22
  else                             => 0
}
