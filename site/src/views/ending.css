/* This has room for the answer, so that the buttons below don't move when it comes. */
.hindsight { display: flex; align-items: center; justify-content: space-between; gap: 0.6rem; min-height: 2.6rem }
.hindsight p { margin: 0; font-size: 0.9rem; line-height: 1.4 }
.hindsight button { flex: none }
