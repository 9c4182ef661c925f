// The server's time zone, from the setting TZ, says which day it is for everyone.
import time { Date }
import server/backend { Now, ServerZone, User }

pub fn date(now: Moment, zone: ServerZone) -> Date { zone.to_local(now).date }

export query get(_user: User, now: Now, zone: ServerZone) -> Date { date(now, zone) }
