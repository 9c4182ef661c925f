.month { display: grid; grid-template-columns: repeat(7, minmax(0, 1fr)); gap: 4px }
.weekday { padding-bottom: 0.2rem; color: var(--muted-foreground); font-size: 0.85rem; text-align: center }

.day { display: flex; flex-direction: column; align-items: stretch; justify-content: start; gap: 2px; min-width: 0; height: auto; min-height: 5rem; padding: 0.35rem; border-radius: 8px; background: var(--muted); text-align: center }
.day:enabled:hover { background: var(--accent) }
.day:disabled { background: none; color: var(--muted-foreground) }
.day.has-visit { background: var(--selected) }

.date { align-self: center; width: 1.7rem; border-radius: 50%; line-height: 1.7rem }
.day[aria-current] .date { background: var(--foreground); color: var(--card); font-weight: 600 }
.name { overflow: hidden; padding: 1px 4px; border-radius: 5px; background: var(--primary); color: var(--primary-foreground); font-size: 0.8rem; text-overflow: ellipsis; white-space: nowrap }

@media (max-width: 600px) {
  .calendar { padding: 0.75rem }
  .month { gap: 2px }
  .day { min-height: 3.4rem; padding: 0.2rem 1px }
  .name { padding-inline: 1px; font-size: 0.68rem }
}
