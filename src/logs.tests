// Logs that several modules' tests share.
import ./truck { Truck }

pub fn drive(rows: Size, seed: Int = 1) -> List<u8> {
  var rig = Truck.new(seed), log = copy truck.header.bytes
  for _ in 0..rows { log.extend(rig.next_line()) }
  log
}
