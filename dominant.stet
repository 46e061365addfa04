// Names every reason that makes up more than a chosen share of the calls in any period.

pub module

import ./src/share

pub type Share = share.Share
pub type NotAShare = share.NotAShare
