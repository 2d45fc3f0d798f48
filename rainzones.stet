// Works out how much rain weakens a microwave hop that crosses several rain climates.

pub module
