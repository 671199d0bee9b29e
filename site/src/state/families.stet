// The family that the page is about.
import ../kinship/invented

pub live current = invented.lindqvists
