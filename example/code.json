{
  "area_per_person": { "office": 10, "classroom": 2, "assembly": 0.75 },
  "width_per_person": 5
}
