// It has ten minutes left at 1h.
fn charged(setting: Power?) -> Supply { Supply { setting, charge: :left(10m), as_of: 1h } }

test "each second of listening takes a second of charge, until it's flat" {
  setting = each(Power.battery, :unwilling)
  supply = charged(setting)
  expect supply.charge_at(1h + 4m) == :left(6m)
  expect supply.charge_at(1h + 10m - 1us) == :left(1us)
  expect supply.power_at(1h + 10m - 1us) == setting

  later = each(1h + 10m, 9h)
  expect supply.charge_at(later) == :flat_at(1h + 10m) and supply.power_at(later) is none
}

test "each byte takes another second, or whatever is left" {
  supply = charged(each(Power.battery, :unwilling))
  expect supply.after_transmitting(30, 1h + 1m).charge_at(1h + 2m) == :left(7m + 30s)
  expect supply.after_transmitting(each(540, 541), 1h + 1m).charge_at(2h) == :flat_at(1h + 1m)
}

test "a radio that's on backup power or off keeps its charge, and isn't low" {
  settings: List<Power?> = [:backup, none]
  for setting in settings {
    supply = charged(setting).after_transmitting(30, 2h)
    expect supply.charge_at(9h) == :left(10m) and supply.power_at(9h) == setting
    expect not supply.is_low_at(9h, 1h)
  }
}

test "a home with no charge never runs down" {
  supply = Supply { setting: :battery, charge: none, as_of: 0s }.after_transmitting(30, 1h)
  expect supply.power_at(9999h) == :battery and not supply.is_low_at(9999h, 1h)
}

test "backup power runs a radio whose battery is flat" {
  expect Supply { setting: :backup, charge: :flat_at(1m), as_of: 1h }.power_at(2h) == :backup
}

test "a battery is low from the moment that it has just the mark left" {
  expect not charged(:battery).is_low_at(1h + 7m - 1us, 3m)
  expect charged(:battery).is_low_at(1h + 7m, 3m)
  expect levels_ahead(10m, 3m) == [(:low, 7m), (:flat, 10m)]
  expect levels_ahead(3m, 3m) == [(:flat, 3m)]
}
