// What the page is showing. The plan follows the drive alone, so no filter can change it.
import router
import ./address
import ./filter { Filter }
import ./invent
import ./matching

pub live number = address.read_number(router.query("drive") else "")
pub live filter = address.read_filter(name => router.query(name) else "")

live drive = invent.drive(@number)
pub live plan = matching.best_plan(@drive)

pub fn choose(chosen: Filter) {
  if chosen != @filter { router.step(address.write(@number, chosen)) }
}

pub fn invent_another() {
  router.step(address.write(address.number_after(@number), Filter { garment: @filter.garment }))
}
