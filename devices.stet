// Devices, and the ranges of them that a rule can match.

part of quirks

// A vendor's or a product's identifier.
pub type Id = u32

pub data Device { vendor: Id, product: Id }

// Both ends are included, so a range is never empty.
pub data IdRange { first: Id, last: Id } where first <= last

// Every device whose vendor is in one range and whose product is in the other.
pub data DeviceRange { vendors: IdRange, products: IdRange }

pub fn IdRange.only(id: Id) -> IdRange {
  claim result.first == id and result.last == id

  IdRange { first: id, last: id }
}

// Returns none if the ends are in the wrong order.
pub fn IdRange.between(first: Id, last: Id) -> IdRange? {
  claim (result is none) == (first > last)
  claim if result is some(range) { range.first == first and range.last == last }

  if first <= last { IdRange { first, last } } else { none }
}

fn IdRange.has(self, id: Id) -> Bool { @first <= id <= @last }

fn IdRange.id_count(self) -> i128 { i128(@last - @first) + 1 }

fn IdRange.overlap(self, other: IdRange) -> IdRange? {
  IdRange.between(max(@first, other.first), min(@last, other.last))
}

pub fn DeviceRange.has(self, device: Device) -> Bool {
  claim result == covers(self, device)

  @vendors.has(device.vendor) and @products.has(device.product)
}

// The widest range has 2^64 devices, which is too many for an Int or a u64.
pub fn DeviceRange.device_count(self) -> i128 {
  claim result == breadth(self)

  @vendors.id_count() * @products.id_count()
}

// Returns the devices that are in both ranges, or none if there aren't any.
pub fn DeviceRange.overlap(self, other: DeviceRange) -> DeviceRange? {
  claim every device: Device {
    (result is some(both) and covers(both, device))
      == (covers(self, device) and covers(other, device))
  }

  claim (result is not none) == share_a_device(self, other)

  vendors = try @vendors.overlap(other.vendors)
  products = try @products.overlap(other.products)
  spec corner = Device { vendor: vendors.first, product: products.first }
  prove covers(self, corner) and covers(other, corner)
  DeviceRange { vendors, products }
}

// Claims are written in terms of these definitions, which the code never calls.

pub spec fn covers(range: DeviceRange, device: Device) -> Bool {
  range.vendors.first <= device.vendor <= range.vendors.last
    and range.products.first <= device.product <= range.products.last
}

pub spec fn share_a_device(a: DeviceRange, b: DeviceRange) -> Bool {
  any device: Device { covers(a, device) and covers(b, device) }
}

// How many devices a range covers.
pub spec fn breadth(range: DeviceRange) -> Int {
  (range.vendors.last - range.vendors.first + 1) * (range.products.last - range.products.first + 1)
}
