// The roadside markers, by which a student learns a grade.

// The miles from one marker to the next.
pub type Gap = Decimal(1)
pub type Spacing = Gap where 0.1 <= it <= 5
