// Rollback for two-player games.

pub module
