// Searching for what someone typed.

// No entry is longer than this. A search is compared with every entry, so its size has to be
// limited.
pub type SearchText = Text where it.char_count() <= 600, "Search for up to 600 characters."
