// A ship's stoppage sheet, and the changes that can be made to it.
import ./ship { Ship }

pub data Sheet { ship: Ship }
