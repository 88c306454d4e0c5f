// What the dock says about her last press.
import ../rules/refusal { Refusal }

pub type Report = done(Text) | refused(Refusal)

pub var latest: Report? = none

pub fn done(text: Str) { @latest = :done(text) }

pub fn refused(refusal: Refusal) { @latest = :refused(refusal) }

pub fn clear() { @latest = none }
