// Compares a batch of records with earlier batches, and says what's unusual about it.

pub module

import ./history
import ./profile
import ./profiler
import ./summary

pub type Number = summary.Number

pub type Schema = profiler.Schema
pub type Profiler = profiler.Profiler
pub type HeaderError = profiler.HeaderError
pub type RowError = profiler.RowError

pub type Profile = profile.Profile
pub type Field = profile.Field
pub type Values = profile.Values
pub type Numbers = profile.Numbers
pub type Summary = summary.Summary

pub type Batch = history.Batch
pub type History = history.History
pub type AcceptError = history.AcceptError

// Profiles a batch that's all in memory. For one that isn't, use a Profiler.
pub fn profile_of(schema: Schema, header: [Text], rows: [List<Text>]) -> Profile
    fails profiler.HeaderError | profiler.RowError {
  profiler.profile_of(schema, header, rows)
}
