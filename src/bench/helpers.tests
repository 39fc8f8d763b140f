// What the bench's tests need to run the real link in place of a relay.
import net
import /src/link { Settings }

pub const home = net.fake_sender([127, 0, 0, 1], 1)

// Those of a relay that's given no options.
pub const defaults = Settings {
  motion_percent: 100,
  force_percent: 100,
  allowance: 2_000_000,
  reserve: 50_000_000,
  debt_limit: 250_000_000,
  stale_after: 500_000,
}
