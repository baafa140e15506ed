// The span of a timber that was really cut in `cut`, which decides its toolmarks.
fn span(last_ring: Year, sapwood_left: Size, cut: Year) -> Text {
  lost = Size(cut - last_ring)
  whole = Timber.of(List.filled(200, rings.Width(50)), cut, cut + 1) else panic("it was refused")
  Evidence.of(whole.worn(min(41, sapwood_left + lost), lost)).cut.words()
}

test span {
  1800, 20, 1800 => "1800"
  1800, 5, 1810  => "1804 to 1836"
  1800, 20, 1810 => "1801 to 1821"
  1800, 40, 1801 => "1801"
  1800, 0, 1830  => "1809 to 1879"
  1770, 5, 1780  => "1774 to 1789"
  1770, 5, 1800  => "1790 to 1806"
  1900, 0, 1930  => "1909 to 2025"
  1775, 0, 1840  => "1790 to 1879"
}

test "timbers that look alike have one span, whenever they were really cut" {
  for cut in 1804..=1836 { expect span(1800, 5, cut) == "1804 to 1836" }
  for cut in 1909..=2025 { expect span(1900, 0, cut) == "1909 to 2025" }
}
