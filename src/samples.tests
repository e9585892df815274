// Records for tests that can't afford to play one in each run.
import codec
import ./record { Record, Shot }
import ./record_bytes

// The feed returned without moving, as the first release saved it.
const first_saved_hex = "81dd5fa207bf56db7d097e13b43cbcdec913e51a009f2418531a009f2482bbac0dd102"
  + "00c099ef84ad420dd14cf5fffc828badf8b23aa8771e1af00a1500196b6419abfb001a009f2418671a05183482"
  + "bbac0dd10320c0686d84ad420dd14cf5fffc828badf8b21a99ca2c1a4b3b11201967bd39cfe601d7e779b9"

pub fn first_saved() -> List<u8> { codec.from_hex(first_saved_hex) else panic("that's hex") }

// That record, with the player this much further back. They can still reach the ball from 9 cm.
pub fn widened_by(length: Int) -> Record {
  first = record_bytes.decode(first_saved()) else panic("it wasn't read")
  shots = first.shots.map(shot => Shot { ..shot, player_feet: shot.player_feet + length })
  Record.of_rally(shots) else panic("that's an exchange")
}
