// The settings that say whose quotes these are.
import settings
import system
import time { Date }
import zone { Zone }

pub data Firm { name: Text, zone: Zone }

// FIRM_NAME heads each quote, and TZ is the firm's time zone.
pub fn from_settings() -> Firm {
  name = settings.text("FIRM_NAME") else "Carpet Cleaning"
  Firm { name: "{name}", zone: zone.local(system.time_zone()) }
}

pub fn name() -> Text { settings.Given<Firm>.get().name }

// An evening's quote has that day's date, even if it's already tomorrow in UTC.
pub fn today() -> Date { settings.Given<Firm>.get().zone.to_local(Clock.now()).date }
