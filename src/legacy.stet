// The old writer and the warehouse's reader, which are in legacy/. legacy.py answers the port.
import ./order { Line }

// What the old reader made of an amendment.
pub data FinalOrder { lines: List<Line>, canceled_picks: Size }
pub type Reading = applied(FinalOrder) | rejected(reason: Text)

pub port Legacy {
  write(order_id: Str, current: [Line], requested: [Line]) readonly within 60s -> List<Text>
  apply(order_id: Str, current: [Line], records: [Text]) readonly within 60s -> Reading
}
