// Records for tests that can't afford to play one in each run.
import codec
import ./bot
import ./record { Record, Shot }
import ./record_bytes

// The feed returned without moving, as the first release saved it.
const first_saved_hex = "81dd5fa207bf56db7d097e13b43cbcdec913e51a009f2418531a009f2482bbac0dd102"
  + "00c099ef84ad420dd14cf5fffc828badf8b23aa8771e1af00a1500196b6419abfb001a009f2418671a05183482"
  + "bbac0dd10320c0686d84ad420dd14cf5fffc828badf8b21a99ca2c1a4b3b11201967bd39cfe601d7e779b9"

pub fn first_saved() -> List<u8> { codec.from_hex(first_saved_hex) else panic("that's hex") }

// That record, with the player this much further back. They can still reach the ball from 9 cm.
pub fn widened_by(length: Int) -> Record {
  first = record_bytes.decode(first_saved()) else panic("it wasn't read")
  shots = first.shots.map(shot => Shot { ..shot, player_feet: shot.player_feet + length })
  Record.of_rally(shots) else panic("that's an exchange")
}

// A record of just this width, from real shots with the player moved.
pub fn record_of_width(distance: Int) -> Record {
  shots =
    bot.record_of(1).shots.map(shot => Shot { ..shot, player_feet: distance - shot.partner_feet })
  Record.of_rally(shots) else panic("that's an exchange")
}

// Sixteen returns, out to the lot, in a wind that rises to 4. The hall had no draft when it was
// saved.
const before_the_draft_hex = ""
  + "81dd5fb007bf56db7d097e13b43cbcdec913e51a009f2418421a009f2482bbac0dd10101c099ef84ad420dd14cf5"
  + "fffc828badf8b23aa8771e1af00a15011908501ad72101001a009f24187b1ae0853082bbac0dd10422c0686d84ad"
  + "420dd14cf5fffc828badf8b21ae048291adc5513221991c439b2b3201a009f2418661ae0853082bbac0dd10304c0"
  + "99ef84ad420dd14cf5fffc828badf8b23a5d1f1d1abab0130419aabe19e1cb201a009f2418771a20aa4482bbac0d"
  + "d10400c0686d84ad420dd14cf5fffc828badf8b21ac14f3d1af23014001914d23aeb1401001a20394218541a20aa"
  + "4482bbac0dd10202c099ef84ad420dd14cf5fffc828badf8b23a52193b1a259114021973731a06b101001a203942"
  + "187d1ab0af5482bbac0dd10400c0686d84ad420dd14cf5fffc828badf8b21a2e684d1a8354120019b4e13adb4601"
  + "011ac0834d18901ab0af5482bbac0dd10503c099ef84ad420dd14cf5fffc828badf8b23ad4ce461ab6d913031a0f"
  + "0f011a5e2901011ac0834d18801a13ed6a82bbac0dd10401c0686d84ad420dd14cf5fffc828badf8b21ab7c5631a"
  + "106d110119e7ef3a759e01031a60746718831a13ed6a82bbac0dd10403c099ef84ad420dd14cf5fffc828badf8b2"
  + "3ab971601ac6df120319acf01a69b201031a60746718831acfcf8182bbac0dd10402c0686d84ad420dd14cf5fffc"
  + "828badf8b21a5a827a1a504f100219ceff3ae0f701031ac0398318931acfcf8182bbac0dd10503c099ef84ad420d"
  + "d14cf5fffc828badf8b23a66637d1a9a2711031ab623011a4adc01031ac0398318841a81449682bbac0dd10402c0"
  + "686d84ad420dd14cf5fffc828badf8b21ab15b901a5b850f021a0b06013ae64202041a40189318e11a81449682bb"
  + "ac0dd10903c099ef84ad420dd14cf5fffc828badf8b23a90d58c1ad27d11031a63cf011afc5701041a4018931880"
  + "1a19caaa82bbac0dd10402c0686d84ad420dd14cf5fffc828badf8b21a3863a41a0aae12021910ec3aa0ad02041a"
  + "0075a818e31a19caaa82bbac0dd10903c099ef84ad420dd14cf5fffc828badf8b23a95cea21af45a10031a9dd401"
  + "1a358701041a0075a818821aef6bbe82bbac0dd10402c0686d84ad420dd14cf5fffc828badf8b21a8d77b71ae058"
  + "120219efee3a87f3020462e9106f"

pub fn before_the_draft() -> List<u8> {
  codec.from_hex(before_the_draft_hex) else panic("that's hex")
}
