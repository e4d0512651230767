// The town's number in the address. One such as /?town=7 always gives the same town and storm.
import router
import ./session

pub fn town_asked_for() -> u32? { u32.wrap(try (router.query("town") else "").to_int()) }

// The address follows the town, and is put right if Back or Forward brings an earlier one's.
task name_town_in_address {
  restart on session.world.seed, router.query("town")

  router.replace(router.with_current_query("/?town={session.world.seed}"))
}
