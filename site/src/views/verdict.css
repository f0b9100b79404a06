.verdict {
  display: flex;
  flex-wrap: wrap;
  gap: 8px 12px;
  align-items: center;
  justify-content: space-between;
  padding: 12px 14px;
  border: 1px solid #3a4173;
  border-radius: var(--radius);
  animation: dawn 0.6s ease-out;
}

.verdict p { margin: 0; font: italic 1.3rem/1.2 var(--font-heading); }

.won {
  border-color: #f2c87980;
  background: radial-gradient(90% 160% at 0 0, #f2c87930, transparent);
  box-shadow: 0 0 28px #f2c8791f;
  color: var(--primary-hover);
}

@keyframes dawn { from { opacity: 0; } }
