// Takes an interface through stages such as hiding its controls, dimming, warning and ending the
// session, while nobody seems to be there.

pub module

import ./plan

pub type Plan<Name: Owned> = plan.Plan<Name>
pub type Stage<Name: Owned> = plan.Stage<Name>
pub type Kind = plan.Kind
pub type PlanError = plan.PlanError
