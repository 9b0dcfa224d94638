// The date where the meeting is held, which in the evening may not be the date in UTC.
import system
import time { Date }
import zone { Zone }

pub type Calendar { local: Zone }

pub fn Calendar.new() -> Calendar { Calendar { local: zone.local(system.time_zone()) } }

pub fn Calendar.today(self) -> Date { @local.to_local(Clock.now()).date }
