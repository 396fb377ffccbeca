// The sea and the rival that the first screen offers for a new dive. A friend's link can name both.
import router
import ./rules/scatter { SeaNumber, last_sea_number }
import ./rules/squid { Rival }

pub var sea = linked_sea() else random_sea()
pub var rival = Rival.from_name(router.query("rival") else "") else Rival.glass

pub fn choose_rival(chosen: Rival) { @rival = chosen }

pub fn choose_random_sea() { @sea = random_sea() }

fn linked_sea() -> SeaNumber? { SeaNumber.of(try (try router.query("sea")).to_int()) }

fn random_sea() -> SeaNumber { 1 + Random.below(last_sea_number) }
