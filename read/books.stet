// Returns how many chapters a book of the Bible has, or 0 if the word isn't a book's English name.
// Where books share a name, such as 1 and 2 Kings, it's the longest one's.
pub table chapter_count(name: Str) -> Int {
  "Genesis" or "Gen"               => 50
  "Exodus" or "Exod" or "Ex"       => 40
  "Leviticus" or "Lev"             => 27
  "Numbers" or "Num"               => 36
  "Deuteronomy" or "Deut"          => 34
  "Joshua" or "Josh"               => 24
  "Judges" or "Judg"               => 21
  "Ruth"                           => 4
  "Samuel" or "Sam"                => 31
  "Kings" or "Kgs"                 => 25
  "Chronicles" or "Chron" or "Chr" => 36
  "Ezra"                           => 10
  "Nehemiah" or "Neh"              => 13
  "Esther"                         => 10
  "Job"                            => 42
  "Psalms" or "Psalm" or "Ps"      => 150
  "Proverbs" or "Prov"             => 31
  "Ecclesiastes" or "Eccl"         => 12
  "Solomon" or "Songs"             => 8
  "Isaiah" or "Isa"                => 66
  "Jeremiah" or "Jer"              => 52
  "Lamentations" or "Lam"          => 5
  "Ezekiel" or "Ezek"              => 48
  "Daniel" or "Dan"                => 12
  "Hosea" or "Hos"                 => 14
  "Joel"                           => 3
  "Amos"                           => 9
  "Obadiah"                        => 1
  "Jonah"                          => 4
  "Micah"                          => 7
  "Nahum"                          => 3
  "Habakkuk" or "Hab"              => 3
  "Zephaniah" or "Zeph"            => 3
  "Haggai"                         => 2
  "Zechariah" or "Zech"            => 14
  "Malachi" or "Mal"               => 4
  "Matthew" or "Matt" or "Mt"      => 28
  "Mark" or "Mk"                   => 16
  "Luke" or "Lk"                   => 24
  "John" or "Jn"                   => 21
  "Acts"                           => 28
  "Romans" or "Rom"                => 16
  "Corinthians" or "Cor"           => 16
  "Galatians" or "Gal"             => 6
  "Ephesians" or "Eph"             => 6
  "Philippians" or "Phil"          => 4
  "Colossians" or "Col"            => 4
  "Thessalonians" or "Thess"       => 5
  "Timothy" or "Tim"               => 6
  "Titus"                          => 3
  "Philemon"                       => 1
  "Hebrews" or "Heb"               => 13
  "James" or "Jas"                 => 5
  "Peter" or "Pet"                 => 5
  "Jude"                           => 1
  "Revelation" or "Rev"            => 22
  else                             => 0
}
