// What the text of a layer means. The claims in parsing.stet are written in terms of these
// definitions, which the code never calls.

part of quirks

// The identifier that a word spells, if it's hexadecimal and fits in 32 bits.
pub spec fn id_in(word: [u8]) -> Int? {
  digits = if word.starts_with("0x") or word.starts_with("0X") { word[2..] } else { word }
  if digits.size == 0 or any digit in digits { digit_of(digit) >= 16 } { return none }
  id = value_of_digits(digits, 16)
  if id <= 0xffff_ffff { id } else { none }
}

pub spec fn is_device(word: [u8]) -> Bool {
  word.find(':') is some(colon)
    and id_in(word[..colon]) is not none
    and id_in(word[colon + 1..]) is not none
}

pub spec fn spells_device(word: [u8], device: Device) -> Bool {
  word.find(':') is some(colon)
    and id_in(word[..colon]) == some(Int(device.vendor))
    and id_in(word[colon + 1..]) == some(Int(device.product))
}

// The first and last identifiers of "0100-01ff" or "0158", unless the range runs backward.
pub spec fn ends_in(word: [u8]) -> (Int, Int)? {
  dash = word.find('-')
  first = try id_in(if dash is some(at) { word[..at] } else { word })
  last = try id_in(if dash is some(at) { word[at + 1..] } else { word })
  if first <= last { (first, last) } else { none }
}

pub spec fn spells_range(word: [u8], range: IdRange) -> Bool {
  ends_in(word) is some((first, last)) and range.first == first and range.last == last
}

pub spec fn is_devices(word: [u8]) -> Bool {
  word.find(':') is some(colon)
    and ends_in(word[..colon]) is not none
    and ends_in(word[colon + 1..]) is not none
}

pub spec fn spells_devices(word: [u8], devices: DeviceRange) -> Bool {
  word.find(':') is some(colon)
    and spells_range(word[..colon], devices.vendors)
    and spells_range(word[colon + 1..], devices.products)
}
