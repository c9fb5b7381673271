.destination { display: flex; flex-wrap: wrap; align-items: center; gap: 0.5rem; }
.destination label { display: flex; align-items: center; gap: 0.5rem; white-space: nowrap; }
#vacancies { margin-inline-end: auto; color: var(--muted-foreground); }

.applicants { display: grid; gap: 0.4rem; margin: 0; padding: 0; list-style: none; outline: 0; }

/* An empty hutch keeps its place, so that a second click can't hire whoever is next. */
li {
  display: flex;
  align-items: center;
  gap: 0.6rem;
  min-height: 5.6rem;
  margin: 0;
  padding: 0.4rem 0.6rem;
  border-radius: 0.7rem;
  background: var(--paper);
}
.vacant { justify-content: center; color: var(--muted-foreground); font-style: italic; }

.huddle { flex: none; justify-content: center; width: 5.2rem; }
.particulars { flex: 1; display: grid; line-height: 1.3; }

.temper { margin-inline-end: 0.4rem; font-size: 0.85rem; text-decoration: underline dotted; cursor: help; }
.fit { color: var(--lawn); }
.bad { color: var(--alarm); }
.upkeep, .objection { color: var(--muted-foreground); }
