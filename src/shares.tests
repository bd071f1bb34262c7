test "the odd places are the failures', and each tenth is the risky pairs'" {
  for last in 1..=35 {
    expect (share_at(last) is :failures) == (last % 2 == 1)
    expect (share_at(last) is :risky) == (last % 10 == 0)
    for first in 1..=last + 1 {
      shares = List.filled_by(last + 1 - first, at => share_at(first + at))
      expect Quotas.of(first, last) == Quotas {
        failures: shares.count(share => share is :failures),
        risky: shares.count(share => share is :risky),
      }
    }
  }
}

expect Quotas.of(1, 10.pow(16)) == Quotas { failures: 5 * 10.pow(15), risky: 10.pow(15) }
