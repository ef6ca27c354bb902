import ../notation/listing { read_listing }
import ./tray { Tray }

pub fn tray_of(source: Str, have: [Text]) -> Tray {
  Tray(Frozen.of(read_listing(source).library), have)
}

// Each call with its arguments' positions, such as "open(0)".
pub fn calls(tray: Tray) -> List<Text> {
  tray.things.filter_map(thing => thing.call).map(call => {
    "{tray.library.functions[call.function].name}({call.arguments.map(at => "{at}").join(", ")})"
  })
}
