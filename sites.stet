// What a volume needs of the places that hold its data.

pub module

// A volume numbers its sites from 0, in the order they were added.
pub type SiteId = distinct u32
