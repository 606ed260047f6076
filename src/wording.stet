// How times and volumes are written for the farmer.
import time
import ./milk { Litres }

pub fn timestamp(moment: Moment) -> Text { "{time.Timestamp.of(moment)}" }

pub fn litres(volume: Litres) -> Text { "{volume.text().without_trailing_zeros()} L" }
