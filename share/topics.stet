// The chapters of the rule book, in order.
pub type Topic = guests | noise | kitchen | cleaning | money | other

pub table Topic.label(self) -> Str {
  :guests   => "Guests"
  :noise    => "Noise"
  :kitchen  => "Kitchen"
  :cleaning => "Cleaning"
  :money    => "Money"
  :other    => "Everything else"
}
