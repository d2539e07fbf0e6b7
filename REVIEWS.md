# Reviews

## 2027-01-08, at 306dd2c

I read the rules, their claims and the five tabs, and drove the page from tests that aren't committed, some in Chromium. I tried second circuits and second pools, marks that change partway, saved isolations after a change to the drawing, seized valves, damaged files, full storage and 300 random steps. On 857 generated repairs, about half with seized valves, each plan was the one that trying every changeover gives. On a full sheet with a 40-step procedure, a click took 0.2 s with three ordinary circuits, and 3 to 4 s with 32 one-way valves side by side.

I found two bugs, both in how a pool's two dots behave. Neither is about seized valves.

### Bug 1. One circuit's pump drives water round another circuit on the same pool

This hides dosing without flow, gives a wrong plan, and raises a false alarm.

**a. A missed fault.** In the example, add a pump P3 and a doser D2, both normally running. Pipe Main pool's outlet to P3, P3 to D2, and D2 to Main pool's inlet. In Operate, stop P3.

- Right: "Dosing without flow" for D2. Both ends of its pipe are in the same pool, and its only pump is stopped. SPEC.md says that the page catches this.
- Seen: "No faults", with water drawn moving through D2 and the stopped P3. A recorded procedure whose one step is "Stop P3" passes. The fault shows only once P1 is stopped too.

**b. A wrong plan.** In the example, add a normally running pump P3 for a water feature. Pipe Main pool's inlet to P3, and P3 to Main pool's outlet. Plan the repair of P1.

- Right: the plan starts P2 before it stops P1, as it does without P3. Nothing else can push water through F1 and D1.
- Seen: "This plan keeps the pools running" and "Passes", for open V4, open V5, stop P1, close V2, close V3, work on P1, and back. P2 is never started, and D1 doses all through the repair. Stopping P1 in Operate gives "No faults" too.

**c. A false alarm.** On a blank sheet, draw two circuits from one pool's outlet to its inlet, with everything normally open or running: V1, P1, V2, F1, D1, and V3, P2, V4, F2, D2. Stop D2 and P2.

- Right: no faults, and the second circuit is still.
- Seen: "Dirty water to the pool. F2 is being washed into Pool." The plan for P2 fails at steps 2 and 7, and says that no changeover keeps the pools running.

A pool has only two dots, so two circuits can't help sharing them. README.md treats pipes on a pool's dot as open to the pool, and not as meeting at a tee: a loop on one dot is flow, and "a way ends at the first pool that it reaches".

### Bug 2. A pool can be emptied through another pool, under that pool's mark

In the example, add a pool Spa, and normally closed valves V15 and V16. Pipe T1 to V15, V15 to Spa's inlet, Spa's outlet to V16, and V16 to Drain. In Operate, open V16, press "It's meant: draining the pool", and open V15.

- Right: "Unintended draining". The pools are at one level, so Main pool now empties through Spa. By rule 1, the mark covers neither Main pool nor V15.
- Seen: "No faults". But if V16 is piped from Spa's inlet, the same clicks give "Unintended draining. Main pool is open to Drain through V1, V15 and V16". So the answer depends on which dot was clicked.
- With V15 piped from T2, P1 pumps Main pool into the draining Spa. The recorded procedure "open V16 (meant), open V15, close V15, close V16" passes.

### For the owner to decide

Each of these follows README.md or the claims, and could still hurt someone.

1. **Should "It's meant" be able to clear a dirty-water warning?** In the example, click D1, P1, V7 and V10, press "It's meant: rinsing F1", start P1, and open V7. The page warns of draining, and that "F1 is being washed into Main pool". Press "It's meant: draining the pool", and it says "No faults" of the same water. Rule 3 counts a rinse only under a mark of rinsing, but Help says "Saying that it's meant never excuses this".
2. **Should a saved isolation go out of date when it misses a pump?** Save the list for Main pool, and then add P3 as in bug 1b. The procedure still passes and isn't out of date, though a work step at its end gets "Not isolated. P3 is still running."
3. **Should Isolate warn when following its list causes a fault?** Draw Pool1, V1, P1, V2, F1, T1 and back to Pool1, and Pool2, P2, T1, all open or running. The list for P1 says to stop P1 and close V1 and V2, with no warning. Only once it's saved or planned is it checked, and then step 1 has "Dirty water to the pool".
4. **Should Practice ask for the steps that confirm a position?** Save the list for F1, which has eight steps. Clicking D1, P1, V6 and V7 is "A clean run", so a trainee never learns to make sure of P2, V8, V9 and V10.
5. **Should a step say that its valve is seized shut?** Flag V9. The plan for F1 has "Close V9 Backwash inlet" and "Lock off V6, V7, V8, V9 and V10", and never says that V9 is seized. Someone who follows it may try the handle.
6. **Is a false alarm on a long manifold acceptable?** A doser on the last of 20 branches side by side gets "Dosing without flow". With 18 it doesn't.
