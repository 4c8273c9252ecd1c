// What other projects import. Read a Chain and its Visits, or build them as plain records, make a
// History of them, and then ask it about any date.
pub module

import csv
import json
import ./src/chain
import ./src/checks
import ./src/evidence
import ./src/history
import ./src/levels
import ./src/month_rows
import ./src/prices
import ./src/returns
import ./src/reviews

// What the chain supplies.
pub type Chain = chain.Chain
pub type Level = chain.Level
pub type LevelChange = chain.LevelChange
pub type OldPriceRule = chain.OldPriceRule
pub type Stylist = chain.Stylist
pub type Leave = chain.Leave
pub type Transfer = chain.Transfer
pub type Decision = chain.Decision
pub type Visit = chain.Visit
pub type Name = chain.Name
pub type Money = chain.Money
pub type Price = chain.Price
pub type Percent = chain.Percent
pub type Count = chain.Count
pub type Days = chain.Days

pub fn read_chain(text: Str) -> Chain fails json.Error { chain.read_chain(text) }

pub fn read_visits(text: Str) -> List<Visit> fails csv.ParseError | csv.RecordError {
  chain.read_visits(text)
}

pub type History = history.History
pub type Problem = checks.Problem

// What a History answers.
pub type Standing = history.Standing
pub type Career = levels.Career
pub type Status = levels.Status
pub type Promotion = levels.Promotion
pub type AppliedDecision = levels.AppliedDecision
pub type Promise = levels.Promise
pub type Review = reviews.Review
pub type ReviewResult = reviews.ReviewResult
pub type Evidence = evidence.Evidence
pub type Tally = evidence.Tally
pub type Month = month_rows.Month
pub type Client = month_rows.Client
pub type Outcome = returns.Outcome
pub type Quote = prices.Quote
pub type OldPrice = prices.OldPrice
