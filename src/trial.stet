// One pair's walk through one town.
pub type Role = guide | walker

pub data Trial { started: Moment }
