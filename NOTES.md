# Notes

## Open questions
- **Is a fault's "compass direction" its strike or its dip direction?** The two are 90° apart, and
  the numbers can't tell which was meant. So the file's header has to say, and either is accepted.
- **What is a family?** SPEC.md gives no method. Here it's a peak of the density that the plot
  shades, so the number of families comes from the data.
- **How diffuse is too diffuse?** Here, a spread of more than 25° about the best direction. That's
  roughly a fan of vertical faults whose strikes cover a right angle.

## Rules that must always hold
1. Every fault that I measured is in exactly one family, or is listed as scattered.
2. A direction and its opposite are the same pole. Steep faults on opposite rims can share a
   family, and their average is steep, not flat.
3. A family that's too diffuse to have a direction gets no average plane, and no angle to another.
4. Each pole is drawn where it would be on a lower-hemisphere, equal-area net.
5. Density is measured on the sphere, so a cluster is as dense at the rim as at the center.
6. The order of my rows doesn't change the families.
7. A row that can't be read stops the run and is named. It's never skipped or guessed at.
