// How a table is cut into slices.

pub type Grain = daily | monthly
