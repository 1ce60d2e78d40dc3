// Laws on what a layer that passes the lint can be trusted to do.

part of proved

// In a layer that passes the lint, each rule gets its way, unless a higher layer overrides it.
pub proof fn a_clean_layer_means_what_it_says(
  layers: [Layer],
  layer: Size,
  rule: Size,
  device: Device,
  flag: Flag,
) {
  require layer < layers.size and rule < layers[layer].rules.size
  require has_a_say(layers[layer].rules[rule], device, flag)

  claim if lint(layers[layer]).is_empty() {
    resolve(layers, device).decisions.get(flag) is some(decision)
      and (decision.layer > layer or decision.is_set == layers[layer].rules[rule].flags[flag])
  }
}

// A maintainer who sees an empty report isn't shipping two rules that contradict each other.
pub proof fn an_empty_report_hides_nothing(
  layer: Layer,
  one: Size,
  other: Size,
  device: Device,
  flag: Flag,
) {
  require one < layer.rules.size and has_a_say(layer.rules[one], device, flag)
  require other < layer.rules.size and has_a_say(layer.rules[other], device, flag)

  claim if lint_report(layer).is_empty() {
    layer.rules[one].flags[flag] == layer.rules[other].flags[flag]
  }
}
