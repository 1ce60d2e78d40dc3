// Short ways for tests to build ranges, rules and layers, and to see why a layer is refused.
import ./quirks { Device, DeviceRange, Id, IdRange, Layer, ParseError, Rule }

pub const highest_id: Id = 0xffff_ffff

pub fn range_of(vendors: (Id, Id), products: (Id, Id)) -> DeviceRange {
  DeviceRange {
    vendors: IdRange { first: vendors.0, last: vendors.1 },
    products: IdRange { first: products.0, last: products.1 },
  }
}

pub fn rule_of(vendors: (Id, Id), products: (Id, Id), flags: List<(Text, Bool)>) -> Rule {
  Rule { devices: range_of(vendors, products), flags: Map.of_pairs(flags) }
}

pub fn layer_of(rules: List<Rule>) -> Layer { Layer { name: "sample", rules } }

pub fn load_layer(name: Str, lines: [Text]) -> Layer { Layer.parse(name, lines.join("\n")) }

// Returns the error that a layer named "site" gets for this text, or none if it loads.
pub fn refusal(text: Str) -> ParseError? {
  _ = Layer.parse("site", text) catch error { return error }
  none
}

pub fn message_for(text: Str) -> Text? { refusal(text).map(error => "{error}") }

// Generated rules live in a world of 16 devices and two flags, so that they often overlap and tie.
pub type SmallId = u32 where it <= 3

pub data SmallRule { vendors: (SmallId, SmallId), products: (SmallId, SmallId), a: Bool?, b: Bool? }

pub fn small_layer(rules: [SmallRule]) -> Layer {
  layer_of(rules.map(rule => {
    var flags = List<(Text, Bool)>()
    if rule.b is some(is_set) { flags.push(("b", is_set)) }
    if rule.a is some(is_set) { flags.push(("a", is_set)) }
    rule_of(in_order(rule.vendors), in_order(rule.products), flags)
  }))
}

fn in_order(ends: (SmallId, SmallId)) -> (Id, Id) { (min(ends.0, ends.1), max(ends.0, ends.1)) }

pub fn small_world() -> List<Device> { devices_in(range_of((0, 3), (0, 3))) }

// The models list a range's devices one by one, and so share no arithmetic with the package.
pub fn devices_in(range: DeviceRange) -> List<Device> {
  var devices = List<Device>()
  for vendor in range.vendors.first..=range.vendors.last {
    for product in range.products.first..=range.products.last {
      devices.push(Device { vendor, product })
    }
  }

  devices
}
