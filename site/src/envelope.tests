import random
import ./rings { present }

// Weather with no pattern, so that no stretch of it looks like another.
fn weather(years: Size) -> List<Width> {
  var rng = random.new(7)
  List.filled_by(years, _ => Width(rng.between(1, 100)))
}

fn grown(widths: [Width], offset: Size) -> Timber {
  cut = present - offset
  Timber.of(widths.list(), cut, cut + 1) else panic("the timber was refused")
}

test "each year's range runs from its narrowest ring to its widest" {
  near = grown(List.filled(50, Width(36)), 20)
  far = grown(List.filled(40, Width(70)), 71)
  envelope = around(List.filled(50, Width(30)), [near, far])
  expect envelope.size == 111
  expect envelope[19] == WidthRange { narrowest: 30, widest: 30 }
  expect envelope[20] == WidthRange { narrowest: 30, widest: 36 }
  expect envelope[50] == WidthRange { narrowest: 36, widest: 36 }
  expect envelope[70] == WidthRange { narrowest: 1, widest: 100 }
  expect holds(envelope, near.rings, 20) and not holds(envelope, near.rings, 19)
}

test "a timber from changeable weather stands out" {
  years = weather(150)
  sample = grown(years[60..130], 60)
  expect stands_out(sample, around(years, [sample]))
}

test "a timber doesn't stand out if its pattern comes round again" {
  years = weather(70).repeat(2)
  sample = grown(years[70..130], 70)
  expect not stands_out(sample, around(years, [sample]))
}

test "nor does it if a shorter chain could end just after a repeat of its outer rings" {
  var years = weather(200)
  for ring in 0..40 { years[10 + ring] = years[100 + ring] }
  sample = grown(years[100..200], 100)
  expect rings.compare(sample.rings, years, 10).is_chance()
  expect not stands_out(sample, around(years, [sample]))
}

test "nor does it if its tree grew unlike the others" {
  years = weather(150)
  sample = grown(years[60..130].reversed(), 60)
  expect not stands_out(sample, around(years, [sample]))
}
