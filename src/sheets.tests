import ./rig as rigs

const names: List<Text> = ["not fired", "willow, gold"]
const cue = Firing { time: 1500, channel: 9, effect: 1, fired_by: 0 }

test "a script's effects are quoted" {
  var out = List<u8>()
  write_script([Row { ignite: 2300, pin: 4, cue }], names, bytes => out.extend(bytes))
  expect out.utf8() == "ignite,channel,pin,effect,seen\n2300,9,4,\"willow, gold\",1500\n"
}

test "a pull list has every declared effect, in the rig's order" {
  site = rigs.parse("effect \"z\"\neffect \"willow, gold\" stock 2\neffect \"not fired\" stock 6")
  var out = List<u8>()
  write_pull_list([cue, cue], names, site, bytes => out.extend(bytes))
  expect out.utf8() == "effect,used,left\n\"z\",0,\n\"willow, gold\",2,0\n\"not fired\",0,6\n"
}
