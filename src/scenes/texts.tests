// Sentences that the scenes of several subjects use.

pub const support_explained = "Early Years Support (formerly called Child Benefit)"
pub const credit_explained = "Universal Credit (formerly called Tax Credits)"
pub const apply_explained = "Apply for Early Years Support (formerly called Child Benefit) online."
pub const credit_notice = "Universal Credit was formerly called Tax Credits."

pub const rose = "In 2019 Child Benefit rose."
pub const fell = "In 2020 Child Benefit fell."
pub const doubled = "In 2021 Child Benefit doubled."

pub const paid = "Tax Credits are paid weekly."
pub const paid_wording = "Universal Credit is paid weekly."
