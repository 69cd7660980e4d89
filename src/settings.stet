// The user's options that bear on how a frame is measured.
import ./drift { Search }
import ./patch { Radius }

// `saturation` is in ADU, and overrides whatever a frame says.
pub data Settings { radius: Radius, search: Search, saturation: u16? }
