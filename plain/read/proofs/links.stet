// The words that the claims about links use.

part of links

// `at` is in one of the links that its line has.
pub spec fn is_in_link(text: Str, at: Int) -> Bool {
  opaque

  if at < 0 or at > text.size { return false }
  any link in links_on(text, scan.line_around(text, at)) { link.from <= at < link.to }
}

pub spec fn LineLinks.are_around(self, text: Str, at: Int) -> Bool {
  0 <= at <= text.size
    and if @found is some(links) { links == links_on(text, scan.line_around(text, at)) }
}

pub proof fn link_shows_before_digit(text: Str, at: Int) {
  require terms.is_digit_at(text, at)

  spec from = terms.line_start(text, at)
  claim if is_in_link(text, at) {
    ink_from(text, from) < at and (any i in from..at - 1 { is_link_hint_at(text, i) })
  }

  line = scan.line_around(text, at)
  prove every link in links_on(text, line) {
    if link.from <= at < link.to {
      is_ink_at(text, link.from)
        and ((is_link_hint_at(text, link.from) and link.from + 4 <= at)
          or (is_link_hint_at(text, link.from + 5) and link.from + 7 <= at)
          or (is_link_hint_at(text, link.from + 6) and link.from + 8 <= at))
    }
  }
}

pub spec fn has_no_link_hint(text: [u8], words: Span) -> Bool {
  every at in words.from..words.to - 1 { not is_link_hint_at(text, at) }
}

spec fn is_link_or_decoration(text: [u8], links: [Span], at: Int) -> Bool {
  not is_ink_at(text, at) or (any link in links { link.from <= at < link.to })
}

// This leaves out the letter or digit after the link's opening, and where a bracket ends it.
spec fn is_link_in(text: Str, words: Span, link: Span) -> Bool {
  link.is_in(text)
    and words.from <= link.from < link.to <= words.to
    and opens_link(text, link.from, words.to)
    and has_no_space(text, link.from, link.to)
}

spec fn are_in_order(links: [Span]) -> Bool {
  every j in 0..links.size {
    every i in 0..j { links[i].to <= links[j].from }
  }
}

spec fn OpenBrackets.are_at_most(self, limit: Int) -> Bool {
  every count in @counts { 0 <= count <= limit }
}
