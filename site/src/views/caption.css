.caption {
  position: relative;
  min-height: 2.4rem;
  margin: 0;
  padding: 0 16px 12px;
  color: #c9cde8;
  font: 1.05rem/1.35 var(--font-heading);
  text-align: center;
}

q { font-style: italic; }
.loss { color: var(--destructive); }

/* Here a busy year or a hint takes two lines, and the map above mustn't shrink to make room. */
@media (900px < width < max(1200px, 75em)) {
  .caption { min-height: 3.7rem; }
}

/* Here the timeline below mustn't move, so there's always room for four lines, and any more scroll. */
@media (max-width: 900px) {
  .caption { height: 5.5rem; padding-bottom: 0; overflow-y: auto; font-size: 1rem; }
}

/* A plan has more to say, and the map mustn't shrink under a drag to make room. */
@media (width > 900px) {
  .planning { contain: size; padding-bottom: 0; overflow-y: auto; font-size: 0.95rem; line-height: 1.2; }
}
