time {
  display: grid;
  flex: none;
  width: 3.75rem;
  padding-bottom: .2rem;
  overflow: hidden;
  border: 1px solid var(--border);
  border-radius: .6rem;
  background: var(--card);
  color: var(--muted-foreground);
  font-size: .7rem;
  line-height: 1.25;
  text-align: center;
}

.month { padding-block: .1rem; background: var(--bus-yellow); color: #2b2200; font-weight: 700; text-transform: uppercase }
b { color: var(--foreground); font-size: 1.3rem; line-height: 1.2 }
