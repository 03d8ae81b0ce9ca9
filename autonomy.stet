// Says how long a string of battery cells will carry a load, from the maker's runtime table.

pub module

must not panic

import ./model/datasheet

pub type Row = datasheet.Row
pub type Datasheet = datasheet.Datasheet
pub type TableError = datasheet.TableError
pub type RowFault = datasheet.RowFault
