// Names every reason that makes up more than a chosen share of the calls in any period.

pub module
