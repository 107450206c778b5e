// A lemma about sharing out a cut.
part of trimming

proof fn rounding_adds_up(rounded: [Share], spares: [Int], excess: Int, total: Int) {
  require rounded.size == spares.size
  require every at in 0..spares.size {
    rounded[at].seconds * total + rounded[at].dropped == excess * spares[at]
  }

  claim rounded.sum(share => share.seconds) * total + rounded.sum(share => share.dropped)
    == excess * spares.sum()

  last = spares.size - 1
  if last >= 0 {
    rounding_adds_up(rounded[..last], spares[..last], excess, total)
  }
}
