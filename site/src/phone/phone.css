.phone {
  display: flex;
  flex-direction: column;
  height: calc(clamp(560px, 100dvh - 150px, 760px) - var(--paid-back, 0px) - var(--note, 0px));
  overflow: hidden;
  border: 8px solid #050507;
  border-radius: 40px;
  background: #050507;
  box-shadow: 0 0 0 1.5px #3a3e4f, 0 24px 60px -20px #f43f7540;
}

/* The phone gives way to the rows that come and go under it, so what the shop keeps stays in sight. */
.phone:has(~ .backstage .paid-back) { --paid-back: 44px; }
.phone:has(~ .replay-note) { --note: 44px; }

.app {
  position: relative;
  flex: 1;
  margin-top: -16px;
  padding: 12px 16px 16px;
  overflow-y: auto;
  border-radius: 18px 18px 0 0;
  background: #fff;
  color: #1b1c24;
  scrollbar-width: thin;
}

.shelf { display: flex; flex-wrap: wrap; gap: 5px; margin-bottom: 10px; }

.shelf button {
  width: 32px;
  height: 32px;
  min-height: 0;
  padding: 0;
  border-radius: 16px;
  background: #f1f1f5;
  font-size: 16px;
  text-align: center;
}

.shelf .follow { width: auto; padding-inline: 10px; font-size: 12px; font-weight: 600; }
.shelf [aria-pressed="true"] { background: #ffe6ee; box-shadow: inset 0 0 0 1.5px #d61f5c; }

.how-many { display: flex; flex-direction: row; align-items: center; justify-content: space-between; margin: 0 0 10px; font-size: 13px; }
.how-many select { width: auto; background-color: #f1f1f5; }
.how-many option { background: #fff; color: #1b1c24; }

.closed { margin: 0; padding: 32px 8px; color: #62657a; text-align: center; }

.backstage { display: grid; grid-template-columns: 1fr 1fr; gap: 8px; margin: 10px 0 0; }
.backstage > div { padding: 6px 12px; border-radius: 10px; background: var(--panel); }
.backstage > .paid-back { display: flex; grid-column: 1 / -1; align-items: center; justify-content: space-between; height: 36px; }
.backstage dt { color: var(--muted-foreground); font-size: 12px; }
.backstage dd { margin: 0; font-size: 17px; font-weight: 700; }
.backstage > :last-child dd { color: var(--good); }
.backstage > .losing:last-child dd { color: var(--bad); }

.replay-note { display: flex; gap: 8px; align-items: center; justify-content: space-between; height: 36px; margin: 8px 0 0; color: var(--muted-foreground); font-size: 12px; }
.replay-note button { flex: none; }
