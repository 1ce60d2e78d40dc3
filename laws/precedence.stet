// Laws on which rule decides a flag.

part of proved

// A flag is never set unless some rule asks for that on this device.
pub proof fn no_flag_appears_unasked(layers: [Layer], device: Device, flag: Flag) {
  claim if resolve(layers, device).is_set(flag) {
    any layer in layers {
      any rule in layer.rules { has_a_say(rule, device, flag) and rule.flags[flag] }
    }
  }
}

// An override is never beaten by a lower layer, however narrow the rule there is.
pub proof fn an_override_is_never_beaten_from_below(
  layers: [Layer],
  layer: Size,
  device: Device,
  flag: Flag,
) {
  require layer < layers.size
  require any rule in layers[layer].rules { has_a_say(rule, device, flag) }

  claim resolve(layers, device).decisions.get(flag) is some(decision) and decision.layer >= layer
}

// Adding a layer on top changes nothing for the devices and flags that it isn't about.
pub proof fn a_new_layer_has_no_side_effects(layers: [Layer], device: Device, flag: Flag) {
  require layers.size > 0
  require every rule in layers[layers.size - 1].rules { not has_a_say(rule, device, flag) }

  claim resolve(layers, device).decisions.get(flag)
    == resolve(layers[..layers.size - 1], device).decisions.get(flag)
}

// A general rule never beats an exception that's strictly inside it, whichever is written first.
pub proof fn an_exception_is_never_buried(
  layers: [Layer],
  layer: Size,
  general: Size,
  exception: Size,
  device: Device,
  flag: Flag,
) {
  require layer < layers.size
  require general < layers[layer].rules.size and exception < layers[layer].rules.size
  require has_a_say(layers[layer].rules[exception], device, flag)

  inner = layers[layer].rules[exception].devices
  outer = layers[layer].rules[general].devices

  require is_strictly_inside(inner, outer)

  claim resolve(layers, device).decisions.get(flag) is some(decision)
    and not (decision.layer == layer and decision.rule == general)

  inside_is_narrower(inner, outer)
}

spec fn is_strictly_inside(inner: DeviceRange, outer: DeviceRange) -> Bool {
  inner != outer and every device: Device {
    if covers(inner, device) { covers(outer, device) }
  }
}

proof fn inside_is_narrower(inner: DeviceRange, outer: DeviceRange) {
  require is_strictly_inside(inner, outer)

  claim breadth(inner) < breadth(outer)

  prove covers(outer, Device { vendor: inner.vendors.first, product: inner.products.first })
  prove covers(outer, Device { vendor: inner.vendors.last, product: inner.products.last })
}
