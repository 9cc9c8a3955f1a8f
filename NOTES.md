# Notes

## Open questions
- **Is the allowance water or time?** It's taken as liters for the whole park, and each zone has a flow. For an allowance in minutes, give every zone a flow of 1.
- **Which week pays for a night that crosses into the next?** The week of the evening on which it began.
- **What if last night's sprinkler times haven't arrived?** The soil gets no credit, but the water may well have run, so it's held back from the allowance until that zone's night is reported.
- **How much are young plantings favored?** They get a head start, and not absolute priority, so a parched lawn still goes before a young one that's barely thirsty.
- **Can zones run together?** The supply is taken to feed one zone at a time.

## Rules that must always hold
1. Only watering that actually ran is credited to the soil, and only once.
2. Moisture stays between empty and the soil's capacity.
3. A late measurement of a recent day leaves the soil as if it had come on time, and a forecast never overrides a measurement.
4. Tonight's whole minutes never use more than is left of the week's allowance.
5. No sprinkler is scheduled outside the permitted hours, or while another runs.
6. A slope never runs longer than it can absorb, and always gets its soaking pause.
7. When water or time is short, it goes to the zones that need it most, with young plantings favored.
