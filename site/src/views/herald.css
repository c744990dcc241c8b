.herald {
  display: flex;
  flex-wrap: wrap;
  align-items: center;
  align-content: center;
  justify-content: center;
  gap: 0.4rem 0.75rem;
  min-height: 4.25rem;
  margin-top: 0.5rem;
  padding: 0.5rem 0.75rem;
  border: 1px solid #d9b45a55;
  border-radius: 8px;
  background: #0b1229cc;
}

.herald:focus { outline: none }
.refused { border-color: #ff7066 }
.refused h3 { color: #ff9c93 }

.message { flex: 1 1 11rem; line-height: 1.3 }
h3 { margin: 0; color: var(--gold); font-size: 1.15rem }
p { margin: 0 }

.buttons { display: flex; gap: 0.4rem }
.buttons:empty { display: none }
.buttons button { border-color: #8793b866; background: #ffffff14; color: inherit }
.buttons button:not(:disabled):hover { filter: brightness(1.15) }
.buttons .gilt:not(:disabled) { border-color: #f6d879; background: linear-gradient(#f3cd63, #d9a52e); color: #2c1d05; font-weight: bold }
