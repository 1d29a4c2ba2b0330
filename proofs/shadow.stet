// The lemmas that shadow.stet's claims rest on.
part of shadow

// Commands that don't touch a setting make no difference to what's known of it.
proof fn untouched_by_rest<D: Device>(
  device: D,
  setting: D.Setting,
  before: D.Value?,
  commands: [D.Command],
  count: Int,
) {
  require 0 <= count <= commands.size
  require not commands[count..].any(command => touches(device, command, setting))
  claim identical(
    after_commands(device, setting, before, commands),
    after_commands(device, setting, before, commands[..count]),
  )

  if count < commands.size {
    earlier = commands[..commands.size - 1]
    untouched_by_rest(device, setting, before, earlier, count)
    prove not touches(device, commands[earlier.size], setting)
  }
}
