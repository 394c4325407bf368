// Which part of the page is in view. None of this is saved.
import ./rules/people { Id }

pub type Overlay = classmate(Id) | withdrawal(writer: Id) | fresh_sharing

pub var overlay: Overlay? = none

pub fn open(chosen: Overlay) { @overlay = chosen }

pub fn close() { @overlay = none }
